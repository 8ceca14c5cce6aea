drawing: total loss, since 18000.00 to restore and 24000.00 lost reach 40000.00
  Lost value                                      40000.00
  Assessed loss                                   40000.00
  Less Art. 9 Works on paper                      15000.00
  Less Art. 11 Deductible                           500.00
  Less Art. 12 Water damage                        1423.08
  Paid                                            23076.92

painting: restored
  Restoration                                     12500.00
  Lost value                                      25000.00
  Assessed loss                                   37500.00
  Less Art. 11 Deductible                           750.00
  Less Art. 12 Water damage                        2134.61
  Paid                                            34615.39

left vase: total loss, destroyed
  Lost value                                      30000.00
  Assessed loss                                   30000.00
  Less Art. 10 Ceramics                            5000.00
  Less Art. 11 Deductible                           500.00
  Less Art. 12 Water damage                        1423.08
  Paid                                            23076.92

right vase: undamaged
  Lost by breaking the set                        12000.00
  Assessed loss                                   12000.00
  Less Art. 10 Ceramics                            2000.00
  Less Art. 11 Deductible                           200.00
  Less Art. 12 Water damage                         569.23
  Paid                                             9230.77

Whole event
  Assessed loss                                  119500.00
  Less Art. 9 Works on paper, on 40000.00         15000.00
  Less Art. 10 Ceramics, on 42000.00               7000.00
  Less Art. 11 Deductible, on 97500.00             1950.00
  Less Art. 12 Water damage, on 95550.00           5550.00
  Unpaid                                          29500.00
  Paid                                            90000.00
