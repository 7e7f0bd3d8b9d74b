# A way down and a slow way back, so one beat goes round and round. The device follows each echo,
# and its pulse lands just ahead of the heart's own wave, but the loop doesn't need it.
atrium    a    cells=20 delay=4  recovery=220
pathway   node cells=12 delay=10 recovery=300
ventricle v    cells=20 delay=3  recovery=280
pathway   back cells=28 delay=11 recovery=300

join a:last node:first one-way
join node:last v:first one-way
join v:last back:first one-way
join back:last a:first one-way

extra a:first at=100

lead a:6
lead v:6
