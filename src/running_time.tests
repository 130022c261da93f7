import ./helpers { minute, minutes }

test "runs that overlap, touch, nest or repeat become one" {
  runs = [minutes(50, 60), minutes(0, 20), minutes(5, 10), minutes(20, 30), minutes(50, 60)]
  expect RunningTime(runs).spans == [minutes(0, 30), minutes(50, 60)]
}

test "a run includes its start and not its end" {
  running = RunningTime([minutes(10, 20), minutes(30, 30)])
  expect [9, 10, 19, 20, 30].filter(at => running.has(minute(at))) == [10, 19]
}

test "no runs make no running time" { expect not RunningTime([]).has(minute(0)) }
