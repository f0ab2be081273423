// Words the counts that are printed at the end of a run.

pub data Report {
  read_count: Size,
  kept_count: Int,
  hidden_count: Size,

  // This is none without --drop-redundant, and the report then has no line for it.
  redundant_count: Size?,

  changed_pixels: Int,
  pixel_count: Int,
}

pub fn Report.text(self) -> Text {
  redundant_line = @redundant_count.map(count => "dropped though visible: {count}\n") else ""
  """
    marks read: {@read_count}
    marks dropped: {@read_count - @kept_count}
    marks kept: {@kept_count}
    kept though hidden: {@hidden_count}
    {redundant_line}pixels changed: {@changed_pixels} of {@pixel_count}

    """
}
