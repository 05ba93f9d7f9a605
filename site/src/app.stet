// The page is the setter's bench, unless its address holds a puzzle to play.
import router
import site
import ./bench/bench { Bench }
import ./play/damaged_link { DamagedLink }
import ./play/games { Games }
import ./rules/link

const config = site.Config { base: "./" }

view Page() {
  live code: Text? = router.fragment().strip_prefix("play=")
  live puzzle = if @code is some(code) { link.decode(code) } else { none }

  <Games shown={@puzzle}/>
  if @code is none {
    <Bench/>
  } else if @puzzle is none {
    <DamagedLink/>
  }
}
