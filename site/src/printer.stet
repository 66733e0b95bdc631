// The page's way to print itself. It's a port, since a test can't see the browser's print dialog.

pub port Printer {
  print_page()
}

pub data PrintDialog {}

pub PrintDialog is Printer {
  fn print_page(self) {
    claim Window.print.calls.size == 1

    Window.print()
  }
}
