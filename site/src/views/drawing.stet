// Draws a picture's cards and lines, inside an <svg>.
import ../chart/picture { Card, Picture, card_height, card_width }
import ../rules/record { Id }

// The people in `lit` are picked out, as are their lines.
pub view Drawing(drawn: Picture, lit: [Id] = [], on.press: Id) {
  <g>
    for line in drawn.lines key "{line.to} {line.tie.name} {line.path}" {
      <path
        class="line tie-{line.tie.name}"
        class.lit={lit.has(line.to) or line.from.any(id => lit.has(id))}
        data-credit={line.credit}
        d={line.path}
      />
    }
  </g>
  <g>
    for card in drawn.cards {
      <PersonCard card={card} is_lit={lit.has(card.person)} on.press={on.press(card.person)}/>
    }
  </g>
}

view PersonCard(card: Card, is_lit: Bool, on.press) {
  <g
    class="person"
    class.lit={is_lit}
    class.under={card.record != card.person}
    data-credit={card.credit}
    data-record={card.record}
    style.translate="{card.middle.x - card_width / 2}px {card.middle.y - card_height / 2}px"
    on.pointerdown={on.press()}
  >
    <rect class="halo" x="-5" y="-5" width={card_width + 10} height={card_height + 10} rx="8"/>
    <rect class="face" width={card_width} height={card_height} rx="4"/>
    if card.credit.includes(:first) { <path class="warp" d="M2 8.5H{card_width - 2}"/> }
    if card.credit.includes(:second) {
      <path class="weft" d="M2 5H{card_width - 2}M2 12H{card_width - 2}"/>
    }
    <text class="given" x={card_width / 2} y="34">{card.given}</text>
    <text class="surname" x={card_width / 2} y="49">{card.surname}</text>
    <text class="years" x={card_width / 2} y="64">{card.years}</text>
  </g>
}
