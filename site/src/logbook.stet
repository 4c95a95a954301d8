// The best score on each chart, which the browser keeps.
import json { Json }
import storage

data Best { chart: Int, score: Int }
Best is Json

data Logbook { bests: List<Best> = [] }
Logbook is Json

live logbook = storage.slot("logbook", Logbook {})

pub fn best_on(chart: Int) -> Int? {
  @logbook.value.bests.first_where(best => best.chart == chart)?.score
}

pub fn enter(chart: Int, score: Int) { @logbook.change(it => it.add(chart, score)) }

fn Logbook.add(edit self, chart: Int, score: Int) {
  if @bests.any(best => best.chart == chart and best.score >= score) { return }
  @bests.retain(best => best.chart != chart)
  @bests.push(Best { chart, score })
}

test "only a better score replaces a chart's best" {
  var book = Logbook {}
  for (chart, score) in [(1, 50), (2, -5), (1, 70), (1, 60)] { book.add(chart, score) }
  expect book.bests == [Best { chart: 2, score: -5 }, Best { chart: 1, score: 70 }]
}
