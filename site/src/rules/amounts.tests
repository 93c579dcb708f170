expect Currency.pound.show(1_234_567.05) == "£1,234,567.05"
expect Currency.euro.show(-0.5) == "−€0.50"
expect Currency.dollar.show_signed(12) == "+$12.00"
expect Currency.dollar.show_signed(0) == "$0.00"

expect show_percent(20) == "20%"
expect show_percent(0) == "0%"
expect show_change(2.05) == "+2.05%"
expect show_change(-0.000001) == "−0.000001%"

expect show_figure(100) == "100.0"
expect show_figure(307.051) == "307.051"
