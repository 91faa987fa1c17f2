// The lemmas for jobs.stet and stamping.stet, and the terms that only their helpers' proofs use.

part of jobs

// Whether there's just one span for each field with any bytes that comes before field `f` of
// position `p`.
spec fn are_spans_before(spans: [Span], positions: [List<Field>], p: Int, f: Int) -> Bool {
  (every span in spans { span.is_of(positions) and span.id.is_before(p, f) })
    and spans.all_distinct(span => span.id)
    and every q, fields in positions {
      every g, field in fields {
        if field.size > 0 and (FieldId { position: q, field: g }).is_before(p, f) {
          any span in spans { span.id.position == q and span.id.field == g }
        }
      }
    }
}

spec fn Span.is_of(self, positions: [List<Field>]) -> Bool {
  has_field(positions, @id)
    and @start == positions[@id.position][@id.field].offset
    and @end == positions[@id.position][@id.field].end()
    and @start < @end
}

// A field fits its position's largest serial, and so the one on any sheet.
proof fn serial_fits(job: Job, sheet: u64, p: Size, f: Size) {
  require sheet < job.plan.sheet_count, p < job.positions.size, f < job.positions[p].size
  claim job.positions[p][f].fits(job.plan.serial_at(sheet, p))

  if job.plan.serial_at(sheet, p) is some(serial) and job.plan.largest_at(p) is some(largest) {
    formats.widths_keep_order(job.positions[p][f].format, serial, largest)
  }
}
