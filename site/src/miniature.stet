// A small, still picture of a dragon among its pearls. The board's own has too many parts to draw
// by the dozen.
import ./creature { Head }
import ./geometry { Frame, points_from_tail, square }
import ./grid { Corner }
import ./strip { Strip }

pub view Miniature(strip: Strip?, pearls: [Corner]) {
  Frame { x, y, side } = Frame.around((strip?.corners() else []) + pearls)

  <svg viewBox="{x - side / 2} {y - side / 2} {side} {side}" aria-hidden="true">
    if strip is some(it) {
      <polyline points={points_from_tail(it.corners())}/>
      <Head strip={it}/>
      for i, fold in it.folds key i {
        if fold.is_scale { <Dot class="scale" at={fold.at} r="36"/> }
      }
    }
    for i, pearl in pearls key i { <Dot class="pearl" at={pearl} r="26" fill="url(#nacre)"/> }
  </svg>
}

view Dot(at: Corner, ...circle) {<circle cx={at.x * square} cy={at.y * square} .../>}
