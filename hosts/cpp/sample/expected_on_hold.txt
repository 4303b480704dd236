Work for de
  gate.1   reuse: Willkommen in Birka, {name}!
  gate.2   review (other context): Willkommen in Birka, {name}!
  shop.1   review (broken placeholders): Ihr habt noch Münzen.
  quest.1  on hold
  fight.1  translate
  fight.2  copy from fight.1
  menu.1   on hold
Quote for de
  reused         3 words x 0.0000 =      0.00
  repeated       3 words x 0.0125 =      0.04
  review         7 words x 0.0400 =      0.28
  new            3 words x 0.1500 =      0.45
  on hold       10 words x 0.0000 =      0.00
  total                                  0.77 EUR
Work for en
  gate.1   translate
  gate.2   translate
  shop.1   revise (99%): You have %d coins left!
  quest.1  on hold
  fight.1  translate
  fight.2  copy from fight.1
  menu.1   on hold
Quote for en
  repeated       3 words x 0.1500 =      0.45
  95-99%         4 words x 0.5000 =      2.00
  new            9 words x 1.4500 =     13.05
  on hold       10 words x 0.0000 =      0.00
  total                                 15.50 SEK
