import extra/data_table { Query }

// The page's tables are short, so each is one page that holds every row. An unpaged one would draw
// only the rows in view, and give all its columns the same width.
pub const all_rows = Query { page_size: 10_000 }
