// Lays out a downloaded score, which has the circle and then a stack of cards below it.
import markup

// Its contents are placed from the middle of its top edge.
pub data Card { width: Int, height: Int, contents: List<Html> }

// This is the room round the circle, and below the last card.
const margin = 10.0
const card_gap = 16.0

// The circle's center is the origin, and the picture reaches `edge` to its left, right and top.
pub type Sheet { edge: F64, bottom: F64, cards: List<Html> = [] }

pub fn Sheet.new(rim: F64) -> Sheet { Sheet { edge: rim + margin, bottom: rim } }

pub fn Sheet.add(edit self, card: Card) {
  top = @bottom + card_gap
  drawn: Html = """
    <g class="score" transform="translate(0 {top})"><rect class="paper" x="{-card.width / 2}" width="{card.width}" height="{card.height}" rx="14"></rect>{card.contents}</g>
    """
  @cards.push(drawn)
  @bottom = top + F64(card.height)
}

// `styles` is a style sheet, and `circle` is SVG.
pub fn Sheet.svg(self, styles: Str, circle: Str) -> Text {
  `<svg xmlns="http://www.w3.org/2000/svg" viewBox="`
    + "{-@edge} {-@edge} {2.0 * @edge} {@edge + @bottom + margin}\"><style>{styles}</style>"
    + "{circle}{@cards.map(card => card.text()).join("")}</svg>"
}
