// Times a question about many suppliers.
import partmask { Range }
import ./markets { Market }
import ./timing { BadArguments, Timer }

type Question = not_single_sourced | any_gap | single_sourced

// The arguments are the question, the number of suppliers, and how many lines each lists and has
// withdrawn.
pub fn run(arguments: [Text]) {
  [name, suppliers, lines, withdrawn] = arguments else fail BadArguments {}
  question = Question.from_name(name) else fail BadArguments {}
  market = Market(size_of(suppliers), size_of(lines), size_of(withdrawn))

  timer = Timer { name }
  range = timer.count(() => ask(market, question))
  timer.time("examples_it_has", () => range.examples(1000).count(part => range.has(part)))
}

fn ask(market: Market, question: Question) -> Range {
  match question {
    :not_single_sourced => market.wanted.subtract(market.single_sourced())
    :any_gap => market.any_gap()
    :single_sourced => market.single_sourced()
  }
}

fn size_of(argument: Str) -> Size {
  Size.of(argument.to_int() else fail BadArguments {}) else fail BadArguments {}
}
