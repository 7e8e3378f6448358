SEC. 204. RURAL BROADBAND GRANTS.

(a) Definitions
    (1) Broadband service
    (2) Eligible entity
        (A) In general
        (B) Exclusions
    (3) Rural area
    (4) Secretary
    (5) Unserved household
(b) Establishment of program
(c) Applications
    (1) In general
    (2) Contents
        (A) Service area map
        (B) Financial plan
            (i) Construction costs
            (ii) Operating costs
            (iii) Matching funds
    (3) Priority
(d) Oversight
    (1) Annual reports
    (2) Audits
(e) Authorization of appropriations
