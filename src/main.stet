import cli
import io
import system
import ./caution { Caution }
import ./design { Design }
import ./order
import ./report/no_design
import ./report/order_form
import ./report/ranking
import ./request { Request }
import ./search
import ./smallest_bore
import ./spring { Spring }
import ./stock
import ./textbook { are_rates_apart }
import ./trial { Trial }
import ./units { Clearance, Length, Positive, Quantity }

// Designs a compression spring from stocked wire, in inches, lbf and psi.
data Options {
  wires: cli.FileOrDash,       // a CSV table with a column named diameter
  rate: Positive,              // the target spring rate
  tolerance: Positive,         // how far the rate may be off, either way
  free_length: Length,         // the length with no load
  max_solid_height: Length,    // the most that it may measure when fully compressed
  deflection: Length,          // the working deflection, from the free length
  shear_modulus: Positive,     // the material's shear modulus
  allowable_stress: Positive,  // the material's allowable shear stress
  bore: Length?,               // the diameter of the pocket
  rod: Length?,                // the diameter of the guide rod
  clearance: Clearance?,       // the room to leave at each, on the diameter, in place of 5% of it
  top: Count = 10,             // how many designs to list
  order: Count?,               // write out the order for the design of this rank, and no table
}
  where deflection < free_length, "--deflection has to be less than --free-length",
    is_narrower(rod, bore), "--rod has to be less than --bore",
    clearance is none or bore is not none or rod is not none, "--clearance needs --bore or --rod"

fn is_narrower(rod: Length?, bore: Length?) -> Bool {
  inner = rod else return true
  outer = bore else return true
  inner < outer
}

type Count = Int where it >= 1

Options is cli.Cli {
  wires as "WIRES",
  rate as "--rate LBF_PER_INCH",
  tolerance as "--tolerance PERCENT",
  free_length as "--free-length INCHES",
  max_solid_height as "--max-solid-height INCHES",
  deflection as "--deflection INCHES",
  shear_modulus as "--shear-modulus PSI",
  allowable_stress as "--allowable-stress PSI",
  bore as "--bore INCHES",
  rod as "--rod INCHES",
  clearance as "--clearance INCHES",
  top as "--top N",
  order as "--order RANK"
}

fn Options.request(self) -> Request {
  Request {
    rate: Quantity(@rate),
    tolerance: Quantity(@tolerance),
    free_length: @free_length,
    max_solid_height: @max_solid_height,
    deflection: @deflection,
    shear_modulus: Quantity(@shear_modulus),
    allowable_stress: Quantity(@allowable_stress),
    bore: @bore,
    rod: @rod,
    clearance: @clearance,
  }
}

spec fn asks_for(options: Options, request: Request) -> Bool {
  request.rate.float == options.rate
    and request.tolerance.float == options.tolerance
    and request.free_length == options.free_length
    and request.max_solid_height == options.max_solid_height
    and request.deflection == options.deflection
    and request.shear_modulus.float == options.shear_modulus
    and request.allowable_stress.float == options.allowable_stress
    and request.bore == options.bore
    and request.rod == options.rod
    and request.clearance == options.clearance
}

const exit_no_design: u8 = 1
const exit_bad_input: u8 = 2

// A search for this request has returned just these designs.
spec fn were_found(request: Request, designs: [Design]) -> Bool {
  any search.ranked_designs(searched, _) returned found {
    identical(searched, request) and identical(found, designs)
  }
}

fn main() -> u8 {
  // The search is for the options and the wires that were read. The claims below build on this.
  claim before search.ranked_designs(request, wires) {
    (any cli.read<Options>(_, _, _, _, _) returned options { asks_for(options, request) })
      and any stock.parse(_) returned stocked { identical(stocked, wires) }
  }

  // The table is of just what the search found.
  claim before ranking.text(request, designs, top) {
    were_found(request, designs) and every cli.read<Options>(_, _, _, _, _) returned options {
      top == options.top and options.order is none
    }
  }

  // An order is only written when it's asked for, and its rank counts down that same list.
  claim before print_order(request, designs, rank) {
    were_found(request, designs)
      and not designs.is_empty()
      and every cli.read<Options>(_, _, _, _, _) returned options { options.order == rank }
  }

  // The spring on an order keeps the rules at the sizes that are written there.
  claim before order_form.text(request, spring) { order.keeps_rules(request, spring) }

  // Nobody is told that no design passes when one does. Whoever gave a bore is told the smallest
  // that works, if there is one.
  claim before no_design.text(_, bore) {
    any search.ranked_designs(request, wires) returned found {
      found.is_empty()
        and if request.bore is none {
          bore is none
        } else {
          smallest_bore.is_smallest(request, wires, bore)
        }
    }
  }

  options = cli.read<Options>("spring") catch e { return cli.report(e) }
  wires = stock.parse(read_table(options.wires.path())) catch e { return refuse("{e}") }

  request = options.request()
  designs = search.ranked_designs(request, wires)
  if designs.is_empty() {
    bore = if request.bore is none { none } else { smallest_bore.find(request, wires) }
    tell(no_design.text(search.count_refusals(request, wires), bore))
    return exit_no_design
  }

  if options.order is some(rank) { return print_order(request, designs, rank) }
  Console.print(ranking.text(request, designs, options.top).trim_end())
  0
}

fn print_order(request: Request, designs: [Design], rank: Count) -> u8 {
  claim before order_form.text(asked, spring) {
    identical(asked, request)
      and rank <= designs.size
      and order.is_order_for(request, designs[rank - 1].spring, spring)
  }

  claim if rank <= designs.size { order_form.text called }

  // An order comes with just the warnings that the spring on it earns.
  claim every order_form.text(_, spring) returned _ {
    every caution: Caution {
      (warn_of_mark(caution) called) == caution.is_earned_by(request, spring)
    }
  }

  // An order's rate is never more than a quarter of the tolerance from its row's without a note.
  claim every order_form.text(_, spring) returned _ {
    rank <= designs.size
      and (warn_of_rate called) == are_rates_apart(request, designs[rank - 1].spring, spring)
  }

  chosen = designs.get(rank - 1) else return refuse(order_form.no_such_rank(rank, designs.size))
  ordered = order.spring_to_order(request, chosen.spring)
  nearest = order.to_nearest_thousandth(chosen.spring)
  if ordered != nearest { tell(order_form.diameter_note(nearest, ordered)) }

  if Trial(request, ordered.wire_diameter).are_rates_apart(chosen.spring, ordered) {
    warn_of_rate(request, chosen.spring, ordered)
  }

  for caution in Caution.all {
    if caution.applies_to(request, ordered) { warn_of_mark(caution) }
  }

  Console.print(order_form.text(request, ordered))
  0
}

// This and `warn_of_mark` are functions so that the claims in `print_order` can name them. Claims
// on the text of every note were too much for the prover.
fn warn_of_rate(request: Request, designed: Spring, ordered: Spring) {
  claim io.print_error called

  tell(order_form.rate_note(request, designed, ordered))
}

fn warn_of_mark(caution: Caution) {
  claim io.print_error("spring: {caution.legend_line()}") called

  tell(caution.legend_line())
}

// Writes a message, which may have several lines, to standard error.
fn tell(message: Str) { io.print_error(with_prefix(message)) }

// Says what's wrong with the input, and returns the exit code. The message may quote the input, so
// it's kept to one line.
fn refuse(message: Str) -> u8 {
  io.report(exit_bad_input, system.unquoted_line(with_prefix(message)))
}

fn with_prefix(message: Str) -> Text { "spring: {message}" }

// Reads standard input if there's no path. Only the digits of the table matter, so a part's name
// that's in another encoding does no harm.
fn read_table(path: Path?) -> Text {
  var input = io.reader_or_stdin(path)
  input.read_all().utf8_lossy()
}
