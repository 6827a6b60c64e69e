test arrange {
  2, Area { width: 1280, height: 500 } => :two_columns
  6, Area { width: 1280, height: 500 } => :three_columns
  3, Area { width: 390, height: 470 }  => :one_column
  6, Area { width: 390, height: 470 }  => :one_wide_column

  // Three columns would be too narrow or too short in these.
  6, Area { width: 600, height: 470 }  => :two_columns
  6, Area { width: 667, height: 200 }  => :two_wide_columns

  // Nothing is ample here, so the birds are as large as they can be.
  6, Area { width: 568, height: 192 }  => :two_wide_columns
  6, Area { width: 0, height: 0 }      => :one_wide_column
}
