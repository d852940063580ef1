// Why the common rules can be worked out a span at a time.
part of common_rules

// Cutting a span in two changes nothing.
proof fn finer_cuts(coarse: [Frame], fine: [Frame], function: Frame) {
  require are_cuts(coarse), are_cuts(fine), every start in coarse { fine.has(start) }
  claim span_at(coarse, fine[span_at(fine, function)]) == span_at(coarse, function)
}

spec fn common_span(in_a: Span, in_b: Span, stand_in: Frame?) -> Span {
  if is_alike(in_a, in_b) { in_a } else { Span { alias: stand_in, fate: :ordinary } }
}
