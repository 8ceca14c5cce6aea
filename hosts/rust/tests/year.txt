Event: Pipe in March

left vase: total loss, destroyed
  Lost value                                      30000.00
  Assessed loss                                   30000.00
  Less Art. 10 Ceramics                            5000.00
  Less Art. 11 Deductible                          1392.86
  Paid                                            23607.14

right vase: undamaged
  Lost by breaking the set                        12000.00
  Assessed loss                                   12000.00
  Less Art. 10 Ceramics                            2000.00
  Less Art. 11 Deductible                           557.14
  Paid                                             9442.86

Whole event
  Assessed loss                                   42000.00
  Less Art. 10 Ceramics, on 42000.00               7000.00
  Less Art. 11 Deductible, on 35000.00             1950.00
  Unpaid                                           8950.00
  Paid                                            33050.00

After this event
  Remaining value of left vase                        0.00
  Paid so far for left vase                       23607.14
  Cover left for left vase, before limits             0.00
  Remaining value of right vase                   18000.00
  Paid so far for right vase                       9442.86
  Cover left for right vase, before limits        18000.00
  Left of Art. 13 Yearly limit                    26950.00

Event: Fire in October

painting: restored
  Restoration                                     12000.00
  Assessed loss                                   12000.00
  Less Art. 11 Deductible                           780.00
  Less Art. 13 Yearly limit                         440.00
  Paid                                            10780.00

right vase: total loss, destroyed
  Lost value                                      18000.00
  Assessed loss                                   18000.00
  Less Art. 11 Deductible                          1170.00
  Less Art. 13 Yearly limit                         660.00
  Paid                                            16170.00

Whole event
  Assessed loss                                   30000.00
  Less Art. 11 Deductible, on 30000.00             1950.00
  Less Art. 13 Yearly limit, on 28050.00           1100.00
  Unpaid                                           3050.00
  Paid                                            26950.00

After this event
  Remaining value of painting                    250000.00
  Paid so far for painting                        10780.00
  Cover left for painting, before limits         239220.00
  Remaining value of right vase                       0.00
  Paid so far for right vase                      25612.86
  Cover left for right vase, before limits            0.00
  Left of Art. 13 Yearly limit                        0.00
