Work for de
  lift     reuse: <b>Heb</b> es jetzt<br><b>auf</b>
  danger   reuse: <color=#ff0000>Gefahr voraus
  jump     reuse: Zum Springen drücken
  saving   translate
  save     translate
Quote for de
  reused        17 words x 0.0000 =      0.00
  new           10 words x 1.4500 =     14.50
  total                                 14.50 SEK
