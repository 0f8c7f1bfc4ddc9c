test can_overlap {
  "Siam", "Siamese" => true
  "Siamese", "am"   => true
  "mat", "Siam"     => true
  "Siam", "mat"     => true
  "Siam", "Ceylon"  => false
  "ab", ""          => true
  "a", ""           => false
}
