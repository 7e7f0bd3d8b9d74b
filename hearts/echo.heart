# Heart block below a slow node, which still conducts backward. One early ventricular beat sends
# an echo up to the atrium. If pvarp is too short, the device follows it and keeps the loop going.
atrium    atrium    cells=20 delay=4  recovery=220
pathway   node      cells=20 delay=11 recovery=300
ventricle ventricle cells=20 delay=3  recovery=280

join atrium:last node:first
join ventricle:first node:last one-way

rhythm atrium:first every=920
extra ventricle:last at=4090

lead atrium:6
lead ventricle:16
