date,email,outcome,until
2026-12-01,dee@dunmore.example,call back,2027-01-05
2026-12-20,ann@acme.example,said no,
2027-01-02,pat@mail.example,spoke,
2027-01-04,jonas@birch.example,no answer,
2027-01-05,eli@elm.example,customer,
