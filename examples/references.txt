SEC. 9. GRANTS.
(a) Program.—Grants are made under subsection (b)(2).
(b) Applications.—Except as paragraph (3) provides:
    (1) Filing.—An entity shall apply.
    (2) Contents.—Each shall have a map.
    (3) Waiver.—Paragraph (2) may be waived.
(c) Oversight
    (1) Reports.—Report on paragraph (2) of subsection (b) and paragraph (2) of section 5(b).
    (2) Audits.—Audit compliance with paragraph (1).
