// The player's chalk marks.
import shading { srgb }
import ../rules/chalk { Chalk }
import ./dabs { Dab, stroke }
import ./framing { in_meters }
import ./leaves { quirk }

const chalk_white = srgb(0xffffff)

pub fn dabs_of(chalk: Chalk) -> List<Dab> {
  chalk.marks.map(mark => {
    radius = 0.028 + quirk(mark.to.x + mark.to.y, 0) * 0.006
    stroke(in_meters(mark.from), in_meters(mark.to), radius, chalk_white).flat(0.85)
  })
}
