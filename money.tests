test percent_of {
  200, 12.5                 => 25
  200, 0                    => 0
  0.01, 49.99               => 0
  0.01, 50                  => 0.01
  92233720368547758.07, 100 => 92233720368547758.07
}
