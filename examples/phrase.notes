part Voice
range A3 E5
key Dm
time 2/4
[Gm] Bb4/4 G4/4 | [A7] A4/4 C#4/4 | [Dm] F4/4 D4/4 |
