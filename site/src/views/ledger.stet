// The map's figures as a table, with a row for each family of hues.
import fields
import extra/data_table
import ../rules/chart { Trial }
import ../rules/family { Family }
import ./wheel

data Entry {
  family: Family,
  finest: Int?,
  widest: Int?,
  wrong_hue: Int,
  wrong_lightness: Int,
  panes: Int,
}

Entry is fields.Fields

fn entry_for(family: Family, all_trials: [Trial]) -> Entry {
  trials = chart.of_family(all_trials, family)
  Entry {
    family,
    finest: chart.finest_in_order(trials)?.hue_step,
    widest: chart.widest_open_mixup(trials),
    wrong_hue: trials.count(trial => trial.miss > 0),
    wrong_lightness: trials.count(trial => trial.outcome == :wrong_lightness),
    panes: trials.size,
  }
}

pub view Ledger(trials: List<Trial>) {
  live columns = [
    data_table.column("family", "Hues"),
    data_table.column("finest", "Finest steps in order", numeric: true),
    data_table.column("widest", "Widest open mix-up", numeric: true),
    data_table.column("wrong_hue", "Wrong hue", numeric: true),
    data_table.column("wrong_lightness", "Wrong lightness only", numeric: true),
    data_table.column("panes", "Panes set", numeric: true),
  ]
  live entries = Family.all.map(family => entry_for(family, trials))
  live table = data_table.table(@entries, entry => entry.family.name, @columns)

  <data_table.Table table={@table} label="Results by hue" cards={false} class="pin-first">
    view cell(entry, field) {
      match field {
        "family" => <FamilyName family={entry.family}/>
        "finest" => "{degrees(entry.finest)}"
        "widest" => "{degrees(entry.widest)}"
        else => "{@table.cell_text(entry, field)}"
      }
    }
  </data_table.Table>
}

fn degrees(angle: Int?) -> Text { angle.map(it => "{it}°") else "–" }

view FamilyName(family: Family) {
  <span class="swatch" style.background-color="{wheel.color_of(family.hue())}"></span>
  {family.title}
}
