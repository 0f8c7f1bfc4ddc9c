test common_ends {
  "Siam", "Goa"          => (0, 0)
  "York", "New York"     => (0, 4)
  " York ", " York (1) " => (5, 1)
  " York ", " New York " => (1, 5)
  "aa", "a"              => (1, 0)
}
