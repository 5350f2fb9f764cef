// The largest volume that a reading may have. Anything more is taken for a failed meter.
import csv
import ./units { Volume }

pub data VolumeLimit { volume: Volume }

data OneCell { volume: Volume }

OneCell is csv.Csv

pub VolumeLimit is Shown, FromText {
  misfit = "must be a number that's at least 0, with at most 3 decimal places"

  fn text(self) -> Text { "{@volume}" }

  // It's read as a cell of the volume column is. A plain option would take 1e3, and no padding.
  fn read(text: Str) -> VolumeLimit? {
    var file = "volume\n"
    csv.add_exact_row(edit file, [text], ',')
    rows = csv.decode<OneCell>(file, ',', csv.RecordOptions { trim_cells: true }) catch _ {
      return none
    }

    VolumeLimit { volume: (try rows.first()).volume }
  }
}
