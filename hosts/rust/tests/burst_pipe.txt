drawing: total loss, since 18000.00 to restore and 24000.00 lost reach 40000.00
  Lost value                                  40000.00
  Assessed loss                               40000.00
  Paid                                        40000.00

painting: restored
  Restoration                                 12500.00
  Lost value                                  25000.00
  Assessed loss                               37500.00
  Paid                                        37500.00

left vase: total loss, destroyed
  Lost value                                  30000.00
  Assessed loss                               30000.00
  Paid                                        30000.00

right vase: undamaged
  Lost by breaking the set                    12000.00
  Assessed loss                               12000.00
  Paid                                        12000.00

Whole event
  Assessed loss                              119500.00
  Unpaid                                          0.00
  Paid                                       119500.00
