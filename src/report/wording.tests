test length_text {
  0.09      => "0.090"
  0.0625    => "0.0625"
  0.03937   => "0.03937"
  0.000001  => "0.000001"
  1_000_000 => "1000000.000"
}
