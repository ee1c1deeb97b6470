// Cards that a researcher can begin with, written as they would be in the form.
pub const common_services = """
  Renew a driver's license
  Register a vehicle
  Pay a parking ticket
  Book a driving test
  Get a resident parking permit
  Report a pothole
  Report a broken streetlight
  Find your trash collection day
  Book a bulky waste pickup | For furniture and appliances
  Report graffiti
  Order a birth certificate
  Apply for a marriage license
  Register a death
  Change your legal name
  Register to vote
  Pay property tax
  File an income tax return
  Appeal an assessment | If you think your home was valued too highly
  Claim unemployment benefits
  Apply for food assistance
  Get help with rent
  Apply for disability support
  Register a new business
  Apply for a liquor license
  Bid on a government contract
  Enroll a child in school
  Find licensed child care
  Apply for free school meals
  """
