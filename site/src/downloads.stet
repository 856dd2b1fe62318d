// Saving a spreadsheet on the reader's device.
import browser
import csv

pub fn save_csv(take sheet: csv.Writer, file_name: Str) {
  text = "\u{feff}{sheet.take_text()}"  // Excel needs this mark to read accents.
  Files.download(File([text], file_name))
}
