# A healthy heart at 75 beats a minute. The pacemaker should only watch.
atrium    atrium    cells=20 delay=4  recovery=220
pathway   node      cells=6  delay=10 recovery=350
ventricle ventricle cells=20 delay=3  recovery=300

join atrium:last node:first
join node:last ventricle:first

rhythm atrium:first every=800

lead atrium:6
lead ventricle:16
