date,email,action
2026-09-14,dee@dunmore.example,demo request
2026-12-01,eli@elm.example,webinar
2026-12-15,jonas@birch.example,webinar
2026-12-15,mei@acme.example,webinar
2026-12-28,jonas@birch.example,pricing page
2026-12-29,ann@acme.example,demo request
2026-12-30,eli@elm.example,pricing page
2027-01-02,pat@mail.example,demo request
2027-01-02,pat@mail.example,pricing page
2027-01-03,pat@mail.example,pricing page
2027-01-03,raj@acme.example,pricing page
2027-01-04,pat@mail.example,pricing page
2027-01-04,raj@acme.example,pricing page
2027-01-04,rex@rival.example,demo request
2027-01-05,ann@acme.example,email open
2027-01-05,dee@dunmore.example,careers page
2027-01-05,newcomer@birchlabs.example,webinar
2027-01-05,pat@mail.example,pricing page
