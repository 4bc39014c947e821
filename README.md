# Standard Advancement Evidence

An HTTP service that lets a draft web standard advance once each feature has two independent implementations and every objection has received a ruling.
