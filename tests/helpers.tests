import series { Series, Workspace }
import ../fields { Field }
import ../rationals { Rationals }

pub fn exact_workspace() -> Workspace<Rationals> { Workspace.new(Rationals {}) }

// Returns a series' first coefficients, with a space between each two.
pub fn shown<F: Field of Shown>(edit space: Workspace<F>, series: Series, count: Size) -> Text {
  space.coefficients(series, count).map(value => "{value}").join(" ")
}
