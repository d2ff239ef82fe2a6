# A made-up tune for two voices of a children's choir.
transpose G to Bb
voice soprano comfortable C4-D5 outer A3-G5
voice alto comfortable A3-B4 outer G3-D5
time 3/4
pickup 1/4
soprano: G4/4=Mu
alto: D4/4=Mu
soprano: D5/4.=lau- C#5/8=lu- C5/4=ke
alto: G4/4.=lau- E4/8=lu- F4/4=ke
soprano: E5/2=len- F5/4=dab
alto: G4/4=len- Fn4/4 Eb4/4=dab
soprano: D5/2.=taas
alto: D4/2=taas r/4
end
