.late, .reminder { font-size: .875rem }
