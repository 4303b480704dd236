Work for en
  hello.1  reuse: Hello
  hello.2  review (other context): Hello
  stock    review (broken placeholders): %d for %s
  thanks   review (disputed): Thank you
  door.1   revise (99%): Open the red door
  sword    revise (85%): Fetch the old sword from the south cave
  door.2   revise (75%): Open the red door
  save     translate
  score.1  translate
  score.2  copy from score.1
Quote for en
  reused         1 words x 0.0100 =      0.01
  repeated       0 words x 0.0200 =      0.00
  review         3 words x 0.0300 =      0.09
  95-99%         4 words x 0.0500 =      0.20
  85-94%         7 words x 0.0700 =      0.49
  75-84%         4 words x 0.1100 =      0.44
  new            2 words x 1.3000 =      2.60
  total                                  3.83 SEK
