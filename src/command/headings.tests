// Which heading a cluster gets in the report, and the order of the clusters.
import server/scenarios
import ./helpers { expect_output }

test "an order that is billed twice isn't headed as if all were well" with scenarios {
  input = """
    kind,document,item,quantity,order_ref,delivery_ref,invoice_ref
    order,PO-1,gloves,10,,,
    order,PO-2,gloves,10,,,
    delivery,DN-1,gloves,10,PO-1,,
    delivery,DN-2,gloves,10,PO-2,,
    invoice,INV-1,gloves,10,PO-1,DN-1,
    invoice,INV-2,gloves,10,PO-1,DN-2,
    """
  expect_output("--text", input, """
    6 lines on 6 documents, in 1 cluster
      0 billed, never arrived
      0 not billed
      0 not ordered
      0 not delivered

    Cluster 1: quantities agree, but read the remarks
      gloves: 10 from PO-1 line 1 to DN-1 line 1 (stated)
      gloves: 10 from PO-2 line 1 to DN-2 line 1 (stated)
      gloves: 10 from DN-1 line 1 to INV-1 line 1 (stated)
      gloves: 10 from DN-2 line 1 to INV-2 line 1 (stated)
      INV-2 line 1 bills units of DN-2 line 1 that are counted toward another order.

    """)
}

test "a cluster with only remarks comes between the unmatched and those that agree" with scenarios {
  input = """
    kind,document,item,quantity,order_ref,delivery_ref,invoice_ref
    order,PO-1,gloves,10,,,
    delivery,DN-1,gloves,10,PO-1,,
    invoice,INV-1,gloves,10,,DN-1,
    order,PO-2,tips,5,,,
    delivery,DN-2,tips,5,PO-2,,
    invoice,INV-2,tips,5,,DN-2; DN-9,
    order,PO-3,flasks,2,,DN-8,
    """
  expect_output("--text", input, """
    7 lines on 7 documents, in 3 clusters
      0 billed, never arrived
      0 not billed
      0 not ordered
      2 not delivered

    Cluster 1: some units are unmatched
      ! flasks: 2 not delivered (PO-3 line 1)
      PO-3 refers to delivery note DN-8, which wasn't supplied.

    Cluster 2: quantities agree, but read the remarks
      tips: 5 from PO-2 line 1 to DN-2 line 1 (stated)
      tips: 5 from DN-2 line 1 to INV-2 line 1 (stated)
      INV-2 refers to delivery note DN-9, which wasn't supplied.

    Cluster 3: all quantities agree
      gloves: 10 from PO-1 line 1 to DN-1 line 1 (stated)
      gloves: 10 from DN-1 line 1 to INV-1 line 1 (stated)

    """)
}

test "an overcharge gets a remark, which counts toward its cluster's heading" with scenarios {
  input = """
    kind,document,item,quantity,unit_price,order_ref,delivery_ref
    order,PO-1,tape,3,2.00,,
    delivery,DN-1,tape,3,,PO-1,
    invoice,INV-1,tape,3,1.80,PO-1,DN-1
    order,PO-2,gloves,10,4.00,,
    order,PO-2,tips,5,9.00,,
    delivery,DN-2,gloves,10,,PO-2,
    delivery,DN-2,tips,5,,PO-2,
    invoice,INV-2,gloves,10,4.01,PO-2,DN-2
    invoice,INV-2,tips,5,,PO-2,DN-2
    """
  expect_output("--text", input, """
    9 lines on 6 documents, in 2 clusters
      0 billed, never arrived
      0 not billed
      0 not ordered
      0 not delivered

    Cluster 1: quantities agree, but read the remarks
      gloves: 10 from PO-2 line 1 to DN-2 line 1 (stated)
      tips: 5 from PO-2 line 2 to DN-2 line 2 (stated)
      gloves: 10 from DN-2 line 1 to INV-2 line 1 (stated)
      tips: 5 from DN-2 line 2 to INV-2 line 2 (stated)
      INV-2 line 1 charges 4.01 each, but PO-2 line 1 says 4.00.

    Cluster 2: all quantities agree
      tape: 3 from PO-1 line 1 to DN-1 line 1 (stated)
      tape: 3 from DN-1 line 1 to INV-1 line 1 (stated)

    """)
}
