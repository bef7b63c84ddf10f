// A drawing's unit is the centimetre. Its y runs downward from the floor, so a height h is at -h.
import ../rules/rect { Rect }

pub view Block(area: Rect, ...rect) {
  <rect x={area.left} y={-area.top} width={area.width()} height={area.height()} .../>
}

// As one path, so that no seams show between the pieces.
pub view Region(pieces: [Rect], ...path) {
  <path d={pieces.map(piece => outline(piece)).join("")} .../>
}

fn outline(piece: Rect) -> Text {
  "M{piece.left} {-piece.top}H{piece.right}V{-piece.bottom}H{piece.left}Z"
}
