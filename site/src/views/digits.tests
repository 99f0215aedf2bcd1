// Reads a figure back from the canvas's pixels. No claim can name the browser's `fill_text`, so
// this is what tells whether the digits that are painted are the ones that were asked for.
import test_tabs { BrowserTab, css }
import ../scene/space { Pixel }

// The digits from 0 to 9 as a bold font without serifs has them, each five cells wide. A + is a
// cell that's about half inked.
const shapes: List<Text> = [
  "+###+ +##+. +###+ +###+ ..##. +###+ .+##+ ##### +###+ +###.",
  "##.## ++#+. +..## +..## .+##. ##... ##+.. ..+## ##.## ##.##",
  "##.## ..#+. ...## ...#+ +#+#. ###+. ###+. ..+#+ +#.#+ ##.##",
  "##.## ..#+. ..+#+ .+##+ #+.#. ++### ##+## ..##. +###+ ##+##",
  "##.## ..#+. .+#+. ...## ##+## ...## ##.## .+#+. ##.## .+###",
  "##.## .+#+. +#+.. +..## +++#+ +..## ##.## .##.. ##.## ..+#+",
  "+###+ ##### ##### +###+ ...#. +###+ .###+ .#+.. +###+ +##+.",
]

// Reads the two digits of the tag that's centered here, on a screen with a pixel ratio of 2.
pub fn read_figure(tab: BrowserTab, center: Pixel) -> Text {
  paper = tab.color_at(css("canvas"), center.x, center.y - 9.0)
  var figure = "", glyph = List<List<Bool>>()
  for across in -41..=4 {
    column = List.filled_by(28, down => {
      color =
        tab.color_at(css("canvas"), center.x + F64(across) / 2.0, center.y + F64(down - 14) / 2.0)
      (color.r - paper.r).abs() > 110
    })

    if column.has(true) {
      glyph.push(column)
    } else if not glyph.is_empty() {
      figure.add("{likeliest_digit(glyph)}")
      glyph.clear()
    }
  }

  figure
}

fn likeliest_digit(columns: [List<Bool>]) -> Int {
  inked = List.filled_by(28, row => row).filter(row => columns.any(column => column[row]))
  (top, height) = (inked[0], inked[inked.size - 1] - inked[0] + 1)

  // Each cell is sampled 16 times.
  var differences = List.filled(10, 0)
  for cell in 0..35 {
    (x, y) = (cell % 5, cell / 5)
    ink = List
      .filled_by(16, i => (x * 4 + i % 4, y * 4 + i / 4))
      .count(((across, down)) => columns[across * columns.size / 20][top + down * height / 28])
    for digit in 0..10 {
      differences[digit] += (ink - ink_for(shapes[y][digit * 6 + x])).pow(2)
    }
  }

  List.filled_by(10, digit => digit).min_by(digit => differences[digit]) else panic("there are ten")
}

table ink_for(mark: u8) -> Int {
  '#'  => 16
  '+'  => 8
  else => 0
}
