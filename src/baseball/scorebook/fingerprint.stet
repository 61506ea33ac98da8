// How a scorebook is known again after its upload is gone.
part of scorebook

import sha256

pub type Fingerprint = [u8; 32]

// Equal scorebooks have the same fingerprint. These are saved, so a later release has to go on
// giving the same ones.
pub fn Scorebook.fingerprint(self) -> Fingerprint {
  book = Scorebook { ..self, visitor: @visitor.sorted(), home: @home.sorted() }
  sha256.sha256(json.encode(book))
}

fn TeamSheet.sorted(self) -> TeamSheet {
  box = BoxScore { batting: sorted_lines(@box.batting), pitching: sorted_lines(@box.pitching) }
  TeamSheet { ..self, box }
}

fn sorted_lines(lines: PrintedLines) -> PrintedLines {
  Map.of(lines.keys().sorted(), player => {
    line = lines[player]
    (player, Map.of(line.keys().sorted(), column => (column, line[column])))
  })
}
