{"currency":"pound","indexes":[[1,{"name":"CPI","series":[
{"name":"2015 = 100","link":{"earlier":100.000,"later":100.000},
"figures":{"Feb 2021":100.000,"Feb 2022":110.000,"Feb 2023":112.200}},
{"name":"2023 = 100","link":{"earlier":112.200,"later":100.000},"link_month":"Feb 2023",
"figures":{"Feb 2024":103.000,"Feb 2026":107.120}}]}]],
"contracts":[[1,{"name":"Lease","supplier":"Landlord Ltd","customer":"Tenant LLP","period":"quarter",
"terms":{"start":"Apr 2021","years":8,"price":1000.00,"clause":{"index_id":1,"delay":2,
"floor":1.000000,"cap":5.000000,"excess":"carried_until_used","rounding":"two_places"}},
"other_reading":{"index_id":1,"delay":2,
"floor":1.000000,"cap":5.000000,"excess":"carried_one_year","rounding":"two_places"},
"invoices":{"Apr 2021":1000.00,"Jul 2021":1000.00,"Oct 2021":1000.00,"Jan 2022":1000.00,
"Apr 2022":1100.00,"Jul 2022":1100.00,"Oct 2022":1100.00,"Jan 2023":1100.00,"Apr 2023":1100.00,
"Jul 2023":1100.00,"Oct 2023":1100.00,"Jan 2024":1100.00,"Apr 2024":1100.00,"Jul 2024":1100.00,
"Oct 2024":1100.00,"Jan 2025":1100.00,"Apr 2025":1100.00}}],
[2,{"name":"Support","supplier":"","customer":"","period":"year",
"terms":{"start":"Feb 2022","years":3,"price":500.00,
"clause":{"index_id":1,"delay":0,"excess":"lost","rounding":"two_places"}},
"invoices":{"Feb 2023":540.00}}]]}
