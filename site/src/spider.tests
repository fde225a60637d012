const step: F32 = 1.0 / 60.0

fn span(spider: Spider) -> F32 {
  spider.strokes(0).map(stroke => (stroke.to.xy() - spider.at).length()).max() else 0
}

test "it runs to its goal and stops there, facing the way that it came" {
  var spider = Spider(vec2(100, 100))
  for _ in 0..120 { spider.run(vec2(100, 20), 90, step) }
  expect spider.at == vec2(100, 20) and spider.facing.y < -0.99
}

test "it folds into a wheel half its size, and doesn't run off until it has unfolded" {
  var spider = Spider(vec2(100, 100))
  expect 7 < span(spider) < 8
  for _ in 0..15 { spider.curl_up(step) }
  expect spider.fold == 1 and 3 < span(spider) < 4

  for _ in 0..10 { spider.run(vec2(0, 0), 90, step) }
  expect spider.at == vec2(100, 100)
}
