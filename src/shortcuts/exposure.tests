test can_overlap {
  "Siam", "Siamese" => true
  "Siamese", "am"   => true
  "mat", "Siam"     => true
  "Siam", "mat"     => true
  "Siam", "Ceylon"  => false
  "ab", ""          => true
  "a", ""           => false
}

test can_alter {
  " York ", " Goa ", " Siam "      => false
  " York ", " Goa ", "k Siam"      => true
  " York ", " York (1) ", " Siam " => false
  "York", "New York", "Yorkshire"  => false
  "York", "New York", " York"      => true
  "ab", "axb", "ab"                => true
  "aa", "a", "ba"                  => false
  "aa", "a", "ab"                  => true
}
