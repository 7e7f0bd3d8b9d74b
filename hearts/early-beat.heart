# A slow sinus node and heart block. An early ventricular beat lands just after an atrial pulse,
# while the device isn't listening, so it paces a ventricle that hasn't recovered. Later the
# atrium beats early, too soon after the ventricle for the device to follow it.
atrium    atrium    cells=20 delay=4 recovery=220
ventricle ventricle cells=20 delay=3 recovery=300

rhythm atrium:first every=1400
extra ventricle:last at=1830
extra atrium:last at=4180

lead atrium:6
lead ventricle:16
