transpose G to A
voice s comfortable C4-E5 outer A3-A5
upper s comfortable E4-F#5 outer C4-A5
lower s comfortable C4-C5 outer A3-E5
s: G4/4=Mu G4~+B4/4=lau- G4+C#5/2=lu-
s: C5+E5/2=ke- E5/2=ne
end
