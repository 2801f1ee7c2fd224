…>cpQ£דEסQK§’®שג¸+ףyxהֶd9ז@4עׁ