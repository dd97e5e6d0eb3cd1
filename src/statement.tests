import server/scenarios
import ./bodies { dora }
import ./clients {
  give, record, record_three_rounds, record_two_parents, sign_up, statement_of, with_server,
}
import ./model { rows_in }

with scenarios

test "the statement is a download that shows the working" {
  with_server(() => {
    ann = sign_up("ann")
    estate = record(ann, dora.replace("9000", "9001"))
    _ = give(ann, estate, 2, 995, "Tuition")
    _ = give(ann, estate, 0, 20_000, "House")
    _ = give(ann, estate, 2, 5)
    reply = ann.get("{estate.path}/statement.csv")
    expect reply.header("content-type") == "text/csv; charset=utf-8"
    expect reply.header("content-disposition").starts_with("attachment")
    expect rows_in(reply.body).join("\n") == """
      Statement of distribution for the estate of Dora

      Net estate|90.01
      Plus all gifts|210.00
      Less gifts to excluded heirs|200.00
      Total to be shared|100.01

      Heir|Share|Gifts|Status|Recomputed share|Value of share|Leftover cent|Distribution
      1. Eve|1/2 share|200.00|Excluded in round 1||150.00||0.00
      2. Finn|1/3 share|0.00|Remains|2/3 share|66.67|0.01|66.68
      3. Gus|1/6 share|10.00|Remains|1/3 share|33.33||23.33
      Total distributed|||||||90.01

      Round|Total|Held by the remaining heirs
      Round 1|300.01|1/1 share
      Round 2|100.01|1/2 share

      Gift|Amount|Heir
      House|200.00|1. Eve
      Tuition|9.95|3. Gus
      |0.05|3. Gus

      Method
      {method.join("\n")}
      """
  })
}

test "the statement says which round excluded each heir" {
  with_server(() => {
    ann = sign_up("ann")
    rows = rows_in(ann.get("{record_three_rounds(ann).path}/statement.csv").body)
    expect rows[2..18].join("\n") == """
      Net estate|100.02
      Plus all gifts|261.00
      Less gifts to excluded heirs|260.00
      Total to be shared|101.02

      Heir|Share|Gifts|Status|Recomputed share|Value of share|Leftover cent|Distribution
      1. Finn|1/4 share|60.00|Excluded in round 2||53.67||0.00
      2. Gus|1/3 share|0.00|Remains|2/3 share|67.34|0.01|67.35
      3. Eve|1/4 share|200.00|Excluded in round 1||90.25||0.00
      4. Hal|1/6 share|1.00|Remains|1/3 share|33.67||32.67
      Total distributed|||||||100.02

      Round|Total|Held by the remaining heirs
      Round 1|361.02|1/1 share
      Round 2|161.02|3/4 share
      Round 3|101.02|1/2 share
      """
  })
}

test "what a user wrote stays in its cell, and can't run as a formula" {
  with_server(() => {
    ann = sign_up("ann")
    estate = record(ann, dora.replace("Eve", `Zoë \"Z\", Jr.`))
    _ = give(ann, estate, 0, 100, "=1+1\nTotal")
    expect rows_in(ann.get("{estate.path}/statement.csv").body)
      .has("'=1+1\nTotal|1.00|1. Zoë \"Z\", Jr.")
  })
}

test "text that a spreadsheet would run or convert gets an apostrophe, on the statement alone" {
  with_server(() => {
    ann = sign_up("ann")
    estate = record_two_parents(ann)
    expect statement_of(ann, estate).contains("""
      Gift|Amount|Heir
      Loans:
      '- car|4.00|Parent of 1: Pat
      '3-4|6.00|2. Max
      '$5,000|10.01|Parent of 3 to 4: Ray

      Method
      """)

    for at, description in ["$5,000", "3-4", "Loans:\n- car"] {
      expect ann.get(estate.path).text_at("gifts.{at}.description") == description
    }
  })
}
