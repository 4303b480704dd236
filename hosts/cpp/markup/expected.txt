Work for de
  lift     reuse: <b>Heb</b> es jetzt<br><b>auf</b>
  danger   review (broken markup): <color=#ff0000>Gefahr voraus
  jump     review (broken markup): Zum Springen drücken
  saving   revise (99%): Achtung! Das Spiel wird gespeichert
  save     translate
Quote for de
  reused         3 words x 0.0000 =      0.00
  review         7 words x 0.4000 =      2.80
  95-99%         3 words x 0.5000 =      1.50
  new            1 words x 1.4500 =      1.45
  total                                  5.75 SEK
