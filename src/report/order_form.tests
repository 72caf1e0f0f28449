import ../helpers { everyday, sample }
import ../units { Quantity }

test "the note on an order's rate has the table's places" {
  wider = Spring { ..sample, mean_diameter: 1.01 }
  soft = Request { ..everyday, rate: Quantity(0.0014), shear_modulus: Quantity(1100.0) }
  expect rate_note(soft, sample, wider).ends_with(" from 0.001375 to 0.001335 lbf/in")
  stiff = Request { ..everyday, rate: Quantity(2000.0), shear_modulus: Quantity(16e8) }
  expect rate_note(stiff, sample, wider).ends_with(" from 2000.0 to 1941.2 lbf/in")
}
