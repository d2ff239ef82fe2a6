transpose G to A
voice s comfortable C4-E5 outer A3-A5
voice a comfortable A3-B4 outer G3-D5
time 3/4
rest s 4
key F
rest s 4
s: B4/2.
rest a 8
a: F4/2.
end
