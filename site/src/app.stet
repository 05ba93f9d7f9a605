// The page is the setter's bench, unless its address holds a puzzle to play.
import router
import site
import ./bench/bench { Bench }
import ./play/notices { DamagedLink }
import ./play/play { Play }
import ./rules/link

const config = site.Config { base: "./" }

view Page() {
  if router.fragment().strip_prefix("play=") is some(code) {
    if link.decode(code) is some(puzzle) {
      <Play key={code} puzzle={puzzle}/>
    } else {
      <DamagedLink/>
    }
  } else {
    <Bench/>
  }
}
