module nominator

go 1.23
