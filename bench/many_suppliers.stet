// Times a question about many suppliers. The arguments are the question, the number of suppliers,
// and how many lines each lists and has withdrawn.
import partmask { Range }
import ./markets { Market }

type Question = not_single_sourced | any_gap | single_sourced

data BadArguments {}

fn main() {
  [name, suppliers, lines, withdrawn] = Env.args() else fail BadArguments {}
  question = Question.from_name(name) else fail BadArguments {}
  market = Market(size_of(suppliers), size_of(lines), size_of(withdrawn))

  start = Clock.monotonic()
  range = ask(market, question)
  Console.print("made by {Clock.monotonic() - start}")
  Console.print("{range.count()} parts by {Clock.monotonic() - start}")
  examples = range.examples(1000).count(part => range.has(part))
  Console.print("{examples} examples, each of which it has, by {Clock.monotonic() - start}")
}

fn ask(market: Market, question: Question) -> Range {
  match question {
    :not_single_sourced => market.wanted.subtract(market.single_sourced())
    :any_gap => market.any_gap()
    :single_sourced => market.single_sourced()
  }
}

fn size_of(argument: [u8]) -> Size {
  Size.of(argument.to_int() else fail BadArguments {}) else fail BadArguments {}
}
