import ./made_up { usual_rules }

fn margin(measure: Measure, window: Window, looks: LookCount) -> Margin {
  Rules { ..usual_rules, window, looks }.margin(measure)
}

expect margin(:counter(:processor), 2s, 20).noise == 50
expect margin(:counter(:processor), 250ms, 20).noise == 200
expect margin(:counter(:memory), 250ms, 20) == margin(:counter(:memory), 2s, 20)
expect margin(:counter(:forced_switches), 500ms, 20).noise == 300
expect margin(:counter(:forced_switches), 1.5s, 20).noise == 116
expect margin(:counter(:forced_switches), 10ms, 1000).noise == 505_000
expect margin(:place("do_wait"), 2s, 20) == Margin { spreads: 5, noise: 250 }
expect margin(:place("do_wait"), 500ms, 20) == Margin { spreads: 5, noise: 500 }
