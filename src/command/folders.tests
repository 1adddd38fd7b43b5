// The folders that tests on several subjects start from.
import ../input { Files }

pub const no_segments = "segment,product,kind,start,end"
pub const no_returns = "order,returned,quantity"

// Rows for the ids `{prefix}0` and on, each with the cells that follow its id.
pub fn numbered(prefix: Str, count: Int, cells: fn(Int) -> Text) -> Text {
  List.filled_by(count, number => "{prefix}{number},{cells(number)}").join("\n")
}

// A channel that's too small for a forecast.
pub const two_shows = Files {
  margins: "product,margin,return_cost\npan,6000,3000\ncoat,12000,6000",
  schedule: """
    segment,product,kind,start,end
    s1,pan,live,2025-03-03 21:00,2025-03-03 22:00
    s2,coat,live,2025-03-10 21:00,2025-03-10 22:00
    """,
  orders: """
    order,product,placed,quantity
    a,pan,2025-03-03 21:05,10
    b,coat,2025-03-10 21:05,10
    """,
  returns: "order,returned,quantity\na,2025-03-05,2",
}

// The same two products on Saturdays, with one order and no returns.
pub const two_saturdays = Files {
  margins: two_shows.margins,
  schedule: """
    segment,product,kind,start,end
    s1,pan,live,2025-03-01 21:00,2025-03-01 22:00
    s2,coat,live,2025-03-08 21:00,2025-03-08 22:00
    """,
  orders: "order,product,placed,quantity\na,pan,2025-03-01 21:05,3",
  returns: no_returns,
}

// A channel with a forecast, whose shows are all on Mondays. The 30 orders for tea are background
// demand. Half of all the old units came back on day 5, and that's also so of each product, so half
// of s3's 8 remaining coats are expected back.
pub const three_shows = Files {
  margins: """
    product,name,margin,return_cost
    pan,프라이팬,6000,
    coat,=Coat,30000,6000
    tea,Tea,1000,
    """,
  schedule: """
    segment,product,kind,start,end
    s1,pan,live,2025-01-06 21:00,2025-01-06 22:00
    s2,coat,rerun,2025-01-13 21:00,2025-01-13 21:30
    s3,coat,live,2025-03-03 21:00,2025-03-03 22:00
    """,
  orders: """
    order,product,placed,quantity
    a,pan,2025-01-06 21:00,20
    b,coat,2025-01-13 21:59,4
    c,coat,2025-03-03 20:59:59,2
    d,coat,2025-03-03 21:10,8
    {numbered("t", 30, _ => "tea,2025-01-06 09:00,2")}
    """,
  returns: """
    order,returned,quantity
    a,2025-01-11,10
    b,2025-01-18,2
    {numbered("t", 30, _ => "2025-01-11,1")}
    """,
}
