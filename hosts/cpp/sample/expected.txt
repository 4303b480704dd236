Work for de
  gate.1   reuse: Willkommen in Birka, {name}!
  gate.2   review (other context): Willkommen in Birka, {name}!
  shop.1   review (broken placeholders): Ihr habt noch Münzen.
  quest.1  revise (87%): Holt das alte Schwert aus der südlichen Höhle.
  fight.1  translate
  fight.2  copy from fight.1
  menu.1   translate
Quote for de
  reused         3 words x 0.0000 =      0.00
  repeated       3 words x 0.0125 =      0.04
  review         7 words x 0.0400 =      0.28
  85-94%         8 words x 0.0900 =      0.72
  new            5 words x 0.1500 =      0.75
  total                                  1.79 EUR
Work for en
  gate.1   translate
  gate.2   translate
  shop.1   revise (99%): You have %d coins left!
  quest.1  translate
  fight.1  translate
  fight.2  copy from fight.1
  menu.1   reuse: Save game
Quote for en
  reused         2 words x 0.0000 =      0.00
  repeated       3 words x 0.1500 =      0.45
  95-99%         4 words x 0.5000 =      2.00
  new           17 words x 1.4500 =     24.65
  total                                 27.10 SEK
