// Can you make this fit on a phone?

screen Invoices
  row gap 24
    use Sidebar
    column min 320 gap 16
      row
        heading "Invoices"
        button "New" primary -> Draft
      row
        use Figure "Paid" "$18,400"
        use Figure "Due" "$6,150"
        use Figure "Late" "$920"
      list
        use Entry "Alder & Co" "$2,400" "Paid"
        use Entry "Birch Books" "$920" "Late"
        use Entry "Cedar Cafe" "$3,100" "Due"
        use Entry "Damson Ltd" "$3,050" "Due"

piece Entry {client} {amount} {state}
  row nostack -> Draft
    avatar
    text "{client}" min 160
    text "{amount}" width 90
    tag "{state}" width 64

screen Draft
  row gap 24
    use Sidebar
    card min 280
      heading "Invoice"
      select "Client"
      row
        field "What for" grow 3 min 200
        field "Amount"
      field "Notes" height 100
      button "Send" primary -> Invoices

screen Settings
  row gap 24
    use Sidebar
    list min 280
      heading "Settings"
      switch "Remind late payers" primary
      switch "Send me a weekly summary"

piece Sidebar
  card width 170
    heading "Tally"
    link "Invoices" -> Invoices
    link "Settings" -> Settings

piece Figure {name} {amount}
  card gap 4
    text "{name}"
    heading "{amount}"
