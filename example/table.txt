# Each line is a group of characters that look like each other. Many here are Cyrillic or Greek.
a а á
c с
d cl
e е é
i і í
l 1 i
m rn
o 0 о ο
p р
s 5 ѕ
w vv
y у
