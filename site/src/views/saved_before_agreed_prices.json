{"currency":"pound","indexes":[[1,{"name":"CPI","series":[
{"name":"2015 = 100","link":{"earlier":100.000,"later":100.000},
"figures":{"Jan 2021":100.000,"Jan 2023":115.500,"Jan 2024":117.810}}]}]],
"contracts":[[1,{"name":"A","supplier":"","customer":"","period":"year",
"terms":{"start":"Jan 2021","years":4,"price":1000.00,"clause":{"index_id":1,"delay":0,
"excess":"lost","rounding":"two_places","method":"starting_price","share":50,"margin":0.000000}},
"other_reading":{"index_id":1,"delay":0,"cap":5.000000,"excess":"carried_until_used",
"rounding":"two_places","method":"last_price","share":100,"margin":1.000000},
"invoices":{"Jan 2021":1010.00,"Jan 2022":1010.00,"Jan 2023":1010.00,"Jan 2024":1010.00}}]]}
