// The tariff that's on the clock, and what it does to the town.
import ./rules/examples
import ./rules/outcome { Today }
import ./rules/town { Assumptions }

var residents = town.residents()

pub live today = Today(town.households(@residents, Assumptions {}))
pub var tariff = examples.all[0].tariff
pub live outcome = @today.try_tariff(@tariff)
