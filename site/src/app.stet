import ./bench/bench { Bench }

view Page() { <Bench/> }
