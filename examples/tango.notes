% Eight bars of a tango in D minor, with a refrain in D major.

part Voice
range A3 E5
key Dm
time 2/4
r/8 A4/8 Bb4/8 A4/8 | G#4/8 A4/8 F4/4~ | F4/8 E4/8 F4/8 C#4/8 | D4/2 |
key D
F#4/8. A4/16 D5/4~ | D5/8 C#5/8 B4/8 Bb4/8 | A4/4 E4/4 | D4/4 r/4 |

part Violin
range G3 E7
key Dm
time 2/4
D4/8 F4/8 G4/8 F4/8 | D4/4 Bb3/4~ | Bb3/4 A3/4 | A3/2 |
key D
D4/4 F#4/4 | G4/4 D4/4 | C#4/4 G4/4 | F#4/4 r/4 |

part Bass
clef bass
range E2 G4
key Dm
time 2/4
[Dm] D3/8. A2/16 F3/8 A2/8 | [Bb7] Bb2/2 | [Em7b5/G] G2/4 [A7] A2/4 | [Dm] D3/2 |
key D
[D] D3/4 [D7/F#] F#2/4 | [G] G2/4 [Gm] Bb2/4 | [A7] A2/4 C#3/4 | [D] D3/4 r/4 |
